// The button that makes a held find a wall marker.
import widgets/dialog
import widgets/toasts
import ./dig
import ./markers { Offer }
import ./space { Position }

pub view MarkerButton(offer: Offer) {
  claim never uses Storage.set except [dig.add_marker]

  <button class="small" on.click={await make_marker(offer)}>"Make it a marker"</button>
}

fn make_marker(offer: Offer) {
  Offer { name, at, .. } = offer
  if not await dialog.confirm(question(name), detail: detail(at), accept: "Add the marker") {
    return
  }

  dig.add_marker(offer) catch refusal {
    why = match refusal {
      :not_offered => "the dig has changed since it was shown"
      :cannot_be_listed => "the marker list can't hold that name and position"
    }

    toasts.show("{name} wasn't added, because {why}.", kind: :error)
    return
  }

  toasts.show("Added {name} to the wall markers.", kind: :success)
}

pub fn question(name: Str) -> Text { "Make {name} a wall marker?" }

pub fn detail(at: Position) -> Text {
  "It will be at E {at.east}, N {at.north}, H {at.height}, and shots with its name will no longer be finds. To undo this, delete its line from the wall markers."
}
