// Every list that can be made by leaving out some of the items.
pub fn subsequences<T: Copy + Owned>(items: [T]) -> List<List<T>> {
  var found: List<List<T>> = [[]]
  for item in items { found.append(found.map(shorter => shorter + [item])) }
  found
}
