// The page's address, which always names the puzzle, so that it can be sent to a friend.
import browser
import router
import ./rules/puzzle_id { PuzzleId }

// The puzzle that the address named when the page loaded. It's read once, before that's replaced.
pub var linked_puzzle = read_link()

fn read_link() -> PuzzleId? {
  PuzzleId.parse(
    try router.query("district"),
    try router.query("puzzle"),
    router.query("level") else "",
  )
}

// Keeps `id` in the address. `on.arrive` hears when the page is reached by a link, a reload, Back
// or Forward.
pub helper address_bar(id: PuzzleId, on.arrive) {
  task show_puzzle {
    restart on id

    match id.level {
      :normal => router.replace("?district={id.district.name}&puzzle={id.number}")
      :hard => router.replace("?district={id.district.name}&puzzle={id.number}&level=hard")
    }
  }

  task report_arrival {
    if @linked_puzzle is not none { on.arrive() }
    window.on_pageshow(event => if event.persisted { on.arrive() })
  }
}
