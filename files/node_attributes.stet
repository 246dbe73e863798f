// Each node's attributes. They're in its row, but apart from the Node that the other calls read and
// save, so that nothing but these can change them.

part of catalog

pub fn Catalog.attributes(edit self, target: Target) -> Attributes {
  @row(target.id).recorded else node.unrecorded_attributes(target.kind)
}
