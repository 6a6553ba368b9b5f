// An invented museum's worksheet, to try the app on. It has no decisions, since only a curator can
// make those.
import calls
import server/backend { Tx, User }
import ../share/crosswalk { Crosswalk, Pairs }
import ../share/definition { Note, Side }
import ../share/field_sheet
import ../share/pair_sheet
import ../share/term_list
import ./access
import ./catalog
import ./history
import ./mappings
import ./mappings { Proposal }
import ./meaning
import ./stakes
import ./stakes { Stake }
import ./state { State }

const old_sheet: Str = embed "sample/old.csv"
const new_sheet: Str = embed "sample/new.csv"

data Route { from: Text, to: Text?, note: Note = "", pairs: Text = "" }

const routes: List<Route> = [
  Route { from: "Accession number", to: "Object number" },
  Route { from: "Object name", to: "Object type" },
  Route { from: "Title", to: "Display title" },
  Route { from: "Makers", to: "Primary maker", note: "The vendor charges extra for a list here." },
  Route {
    from: "Culture",
    to: "Cultures",
    pairs: "Cree\tFirst Nations\nAnishinaabe\tFirst Nations\nMontagnais\tInnu",
  },
  Route { from: "Name in original language", to: "Other names" },
  Route { from: "Date made", to: "Production date", note: "We'd use January 1 of the first year." },
  Route { from: "Town made", to: "Place of origin" },
  Route { from: "Province made", to: "Place of origin" },
  Route { from: "Materials", to: "Materials" },
  Route { from: "Height (cm)", to: "Height" },
  Route { from: "Width (cm)", to: "Width" },
  Route { from: "Description", to: "Public description" },
  Route { from: "Provenance", to: "Ownership history", note: "About 900 records are longer." },
  Route { from: "Credit line", to: "Credit line" },
  Route { from: "Acquired on", to: "Acquisition date" },
  Route { from: "Condition", to: "Condition" },
  Route { from: "Last inspected", to: "Condition date" },
  Route { from: "Storage location", to: "Current location" },
  Route { from: "Card drawer", to: none, note: "The card cabinet went to the archives in 2011." },
]

// Object type has no list, so the terms of Object name are unchecked.
table terms_of(side: Side, name: Str) -> Str {
  :old | "Object name" => "Sash\nSnowshoe\nUlu"
  :old | "Culture"     => "Métis\nCree\nAnishinaabe\nMontagnais\nInuit"
  :new | "Cultures"    => "Metis\nFirst Nations\nInnu\nInuit"
  _    | "Materials"   => "wool\nsilk\nglass beads\nindigo dye\nbirchbark"
  :old | "Condition"   => "Good\nFair\nPoor"
  :new | "Condition"   => "Good\nFair\nPoor\nUnknown"
  _    | _             => ""
}

export query is_loaded(_user: User, db: State) -> Bool { not sample_ids(db).is_empty() }

export mutation load(edit db: State, edit tx: Tx) {
  access.permit(tx, :administer)
  if db.fields.size() > 0 {
    fail calls.invalid("The sample can only go in an empty worksheet.")
  }

  list_fields(edit db, edit tx, :old, old_sheet)
  list_fields(edit db, edit tx, :new, new_sheet)
  for at, route in routes {
    invariant at == 0 or meaning.none_has_lapsed(db)
    invariant meaning.is_recorded_by(old db, db, tx.user_id)

    // A sound worksheet with no fields has no decisions, so there's none to cancel.
    invariant if meaning.is_sound(old db) {
      meaning.cancels_nothing(old db, db)
        and every key: (Text, Text) { db.acceptances.row(key) is none }
    }

    invariant if meaning.is_sound(old db) {
      meaning.mappings_agree(db) and meaning.mappings_have_ends(db)
    }

    proposal = Proposal { new_id: route.to.map(name => id_of(db, :new, name)), note: route.note }
    old_id = id_of(db, :old, route.from)
    pairs = pairs_of(db, old_id, proposal.new_id, route.pairs)
    spec start = db
    _ = mappings.insert(edit db, edit tx, old_id, proposal, pairs)
    proof meaning.two_recorded_steps_are_recorded(old db, start, db, tx.user_id)
  }
}

// What removing it may cancel, on the mappings that would stay.
export query at_stake(user: User, db: State) -> Stake {
  ids = sample_ids(db)
  homes = ids.flat_map(id => db.mappings_from(id)).filter_map(id => copy db.mapping(id).new_id)
  stakes.of_others(user, db, ids, homes.filter(id => not db.field(id).is_sample))
}

// Fields that people have listed themselves stay.
export mutation remove(edit db: State, edit tx: Tx) {
  access.permit(tx, :administer)
  ids = sample_ids(db)
  catalog.discard(edit db, edit tx, ids)
}

fn list_fields(edit db: State, edit tx: Tx, side: Side, sheet: Str) {
  definitions = field_sheet.read(sheet, side) catch _ { panic("the sample is well formed") }
  var ids = List<Text>()
  for definition in definitions {
    invariant every id: Text { db.fields.row(id) == (old db).fields.row(id) or ids.has(id) }

    list = term_list.read(terms_of(side, definition.name)) catch _ {
      panic("the sample is well formed")
    }

    ids.push(catalog.insert(edit db, edit tx, side, definition, is_sample: true, list: list))
  }

  history.record_import(edit db, edit tx, "the sample's {side.name} fields", ids)
}

fn pairs_of(db: State, old_id: Str, target_id: Text?, columns: Str) -> Pairs {
  new_id = target_id else return Pairs {}
  lists = Crosswalk { from: db.field(old_id).list, to: db.field(new_id).list, pairs: Pairs {} }
  lists.pairs_with(pair_sheet.read(columns, lists) catch _ { panic("the sample is well formed") })
}

fn id_of(db: State, side: Side, name: Str) -> Text {
  db.field_named(side, name) else panic("the sample lists each field that it maps")
}

fn sample_ids(db: State) -> List<Text> {
  claim every id: Text { result.has(id) == (db.fields.row(id)?.is_sample == true) }

  db.fields.all().keys().filter(id => db.field(id).is_sample)
}
