// Shows that any heap that a refusal names gets a plan when it's asked for.
part of search

// Nothing calls this. It's only here for its claim.
pub fn ask_for_named_heaps(controller: Controller, refused: ChunkCount) {
  proved require controller.is_whole_blocks(refused)
  claim succeeds

  _ = find_plan(controller, refused) catch reason {
    :unsuitable_heap(smallest, next) = reason else return
    _ = find_plan(controller, smallest)
    if next is some(size) { _ = find_plan(controller, size) }
  }
}
