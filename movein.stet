// A file system that takes over from an old volume at once, and moves its contents in while it's
// being used.

pub module

import ./problem

pub type Problem = problem.Problem
