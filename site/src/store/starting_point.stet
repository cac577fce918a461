// What stands in for the library until its first save. That's the one series that an earlier
// version of the page saved, or else the example.
import storage
import ../device
import ../example
import ../rules/library { Library }
import ../rules/series { SeriesId }

var first_visit = example.around(device.read_today(), example_id())

// Earlier versions saved in these, which are now only read. A tab that's still running such a
// version can't overwrite the library.
live oldest_slot = storage.slot("series", @first_visit)
live old_slot = storage.slot("series", @oldest_slot.value, area: :unsent)

pub live library = Library(@old_slot.value)

pub live is_unreadable =
  @old_slot.is_unreadable or (@old_slot.found is none and @oldest_slot.is_unreadable)

pub fn read_again() { @old_slot.read_again() }

// Until the first save, each tab makes its own example, and they have to be the same series.
fn example_id() -> SeriesId {
  if Storage.get(:local, "example-id") is some(id) { return id }
  id = device.new_id()
  _ = Storage.set(:local, "example-id", id)
  id
}
