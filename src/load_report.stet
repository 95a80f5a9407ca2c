// The answer to a load or its dry run, which is worked out before anything changes.
import json { Json }
import ./load_rows { Effect, effect_of, Listing }
import ./state { State, Student }

// What a load does. The first six have school ids, and `not_listed` has students' ids.
pub data Report is Json {
  added: List<Text>,
  renamed: List<Text>,
  granted: List<Text>,
  withdrawn: List<Text>,
  held: List<Text>,
  removed: List<Text>,
  reopened: List<Int>,
  recalled: List<Int>,
  not_listed: List<Text>,
}

// No student is in two rows, so each row's effect can be worked out from the book as it stands.
pub fn of(state: State, listings: [Listing], leavers: [Text]) -> Report {
  withdrawn = school_ids_where(listings, listing => effect(state, listing) == :withdrawn)
  var pages = Set<Int>()
  for school_id in withdrawn {
    if state.holder_of(school_id) is some(id) { pages.extend(state.pages_showing(id)) }
  }

  reopened = pages.keys().sorted()
  listed = Set.of(listings.filter_map(listing => state.holder_of(listing.school_id)))
  leaving = Set.of(leavers)
  Report {
    added: school_ids_where(listings, listing => known_student(state, listing) is none),
    renamed: school_ids_where(listings, listing => {
      known_student(state, listing) is some(student) and student.name != listing.name
    }),
    granted: school_ids_where(listings, listing => effect(state, listing) == :granted),
    withdrawn,
    held: school_ids_where(listings, listing => effect(state, listing) == :held),
    removed: leavers.map(id => {
      state.students.get(id)?.school_id else panic("a leaver has a school id")
    }),
    reopened,
    recalled: reopened.filter(page => state.stage(page) == :released),
    not_listed: state.students.keys_in(:all)
      .filter(id => not listed.has(id) and not leaving.has(id)),
  }
}

fn known_student(state: State, listing: Listing) -> Student? {
  state.students.get(try state.holder_of(listing.school_id))
}

fn effect(state: State, listing: Listing) -> Effect {
  effect_of(listing.answer, known_student(state, listing)?.consent else :pending)
}

fn school_ids_where(listings: [Listing], test: fn(Listing) -> Bool) -> List<Text> {
  listings.filter_map(listing => if test(listing) { listing.school_id } else { none })
}
