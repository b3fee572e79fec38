// The discoveries that the player has made, which the browser keeps.
import json { Json }
import storage
import widgets/toasts
import ./rules/discoveries { Discovery }
import ./rules/flock { Flock }

data Notes { found: List<Discovery> = [] }
Notes is Json

live saved = storage.slot("field-notes", Notes {})

// The page keeps its own list too, so that it announces each just once even if saving fails.
var found_now = Set<Discovery>()

pub live found = Discovery.all.filter(it => @found_now.has(it) or @saved.value.found.has(it))

pub fn look_at(flock: Flock) {
  for discovery in Discovery.all {
    if @found.has(discovery) or not discoveries.is_showing(discovery, flock) { continue }
    @found_now.add(discovery)
    @saved.change(notes => notes.found.push(discovery))
    toasts.show(
      "{discoveries.title(discovery)}! {discoveries.lesson(discovery)}",
      kind: :success,
      duration: 8s,
    )
  }
}
