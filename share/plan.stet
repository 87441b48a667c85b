// All of one building's places and passages.
import ./passage { Passage }
import ./place { Place }

pub data Plan { places: List<Place>, passages: List<Passage> }

pub fn Plan.place(self, id: Str) -> Place? { @places.first_where(place => place.id == id) }

// The place at one end of a passage.
pub fn Plan.end(self, place_id: Str) -> Place {
  @place(place_id) else panic("a plan has both ends of each of its passages")
}

// A way starts at the place that she chose, or else at whichever entrance is best.
pub fn starts_of(plan: Plan, from: Text?) -> List<Text> {
  claim if from is some(id) and plan.places.any(place => place.id == id) {
    result == [id]
  } else {
    every id: Text {
      result.has(id)
        == any place in plan.places { place.id == id and place.details.kind == :entrance }
    }
  }

  if from is some(id) and plan.place(id) is not none { return [id] }
  plan.places.filter(place => place.is_entrance()).map(place => place.id)
}

pub fn Plan.ends_of(self, passage: Passage) -> Text {
  "{@end(passage.from).details.name} to {@end(passage.to).details.name}"
}

pub fn Plan.unmeasured(self) -> List<Passage> {
  @passages.filter(it => not it.missing().is_empty())
}

// The places that no passage touches.
pub fn Plan.unjoined(self) -> List<Place> {
  @places.filter(place => not @passages.any(it => it.from == place.id or it.to == place.id))
}
