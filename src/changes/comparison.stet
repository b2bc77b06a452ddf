// Finds the flags for the final image and for each step. It first gathers the files that differ
// into batches, and then has contents and overwrites say how each differs.
part of changes

// Two orders, with all that's worked out once about them.
type Comparison { orders: Orders, writers: Writers, enclosed: Enclosed, crossings: Crossings }
  claim lists_writers(@writers, @orders.after) and @enclosed.is_of(@orders.after)
  claim if @orders.are_matched() { @crossings.are_of(@orders.was_at, @enclosed.adders) }

fn Comparison.new(take orders: Orders) -> Comparison {
  claim identical(result.orders, old orders)

  writers = writers_by_file(orders.after)
  enclosed = Enclosed.new(orders.after, writers)
  crossings = Crossings.new(orders.was_at, enclosed.adders)
  Comparison { orders, writers, enclosed, crossings }
}

// Returns each file of the final image that's new, gone, at another version or under other folders.
fn Comparison.in_final_image(self) -> List<Difference> {
  claim if @orders.are_matched() { are_final_changes(result, @orders.before, @orders.after) }

  end = @orders.after.size
  batches = @in_batches(@candidates(:folders), :folders, [end])
  differences(image.files_after(@orders.before), image.files_after(@orders.after))
    + @overwrites(batches, end)
}

// Returns one change for each step and file.
fn Comparison.in_inputs(self) -> List<InputChange> {
  claim if @orders.are_matched() { are_input_changes(result, @orders.before, @orders.after) }

  readers = readers_by_path(@orders.after)
  by_content = @batches_by_path(readers, :content)
  by_folders = @batches_by_path(readers, :folders)
  var changed = List<InputChange>()
  for at, reader in @orders.after {
    invariant if @orders.are_matched() { @orders.are_changes_up_to(changed, at) }

    found = @other_contents(@batches_read(by_content, at), at)
      + @overwrites(@batches_read(by_folders, at), at)
    prove if @orders.are_matched() { @orders.are_read_differently(found, at) }

    changed.append(found.map(difference => InputChange { reader: reader.name, difference }))
  }

  changed
}
