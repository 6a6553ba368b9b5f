// The mappings that are waiting for someone.
import server/backend { User }
import ../share/status { Status }
import ./meaning
import ./shown
import ./shown { Mapping }
import ./standing
import ./state { State }

// The ids of all the mappings that have this status, oldest first.
spec fn tray(db: State, status: Status) -> List<Text> {
  db.mappings.entries()
    .map(((id, _)) => id)
    .filter(id => meaning.status_of_mapping(db, id) == status)
}

pub data Counts { awaiting: Int, sent_back: Int, accepted: Int }

export query counts(_user: User, db: State) -> Counts {
  claim succeeds and result.awaiting == tray(db, :awaiting).size
  claim succeeds and result.sent_back == tray(db, :sent_back).size
  claim succeeds and result.accepted == tray(db, :accepted).size

  statuses = db.mappings.all().keys().map(id => standing.mapping_status(db, id))
  prove db.mappings.all().keys() == db.mappings.entries().map(((id, _)) => id)
  prove statuses == db.mappings.all().keys().map(id => meaning.status_of_mapping(db, id))
  Counts {
    awaiting: statuses.count(status => status is :awaiting),
    sent_back: statuses.count(status => status is :sent_back),
    accepted: statuses.count(status => status is :accepted),
  }
}

pub data QueuePage { mappings: List<Mapping>, number: Size, page_count: Size }

const page_size = 20

// Gives the oldest first. A page that has emptied since it was asked for becomes the last one.
export query page(_user: User, db: State, status: Status, wanted: Int) -> QueuePage {
  // Each mapping in the tray is on one page, and each page can be asked for.
  spec all = tray(db, status)
  claim succeeds and all.size <= result.page_count * page_size
  claim if succeeds and 1 <= wanted <= result.page_count { result.number == wanted }
  claim if succeeds {
    skipped = (result.number - 1) * page_size
    0 <= skipped < max(1, all.size)
      and shown.shows_each(result.mappings, db, all[skipped..min(skipped + page_size, all.size)])
  }

  ids = db.mappings.all().keys().filter(id => standing.mapping_status(db, id) == status)
  prove db.mappings.all().keys() == db.mappings.entries().map(((id, _)) => id)
  prove every id in db.mappings.all().keys() {
    standing.mapping_status(db, id) == meaning.status_of_mapping(db, id)
  }

  prove ids == all
  page_count = max(1, ids.size.ceil_div(page_size))
  number = wanted.clamp(1, page_count)
  on_page = ids[(number - 1) * page_size..min(number * page_size, ids.size)]
  QueuePage { mappings: on_page.map(id => shown.mapping(db, id)), number, page_count }
}
