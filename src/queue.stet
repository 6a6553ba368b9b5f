// The mappings that are waiting for someone.
import server/backend { User }
import ../share/status { Status }
import ./shown
import ./shown { Mapping }
import ./standing
import ./state { State }

pub data Counts { awaiting: Int, sent_back: Int, accepted: Int }

export query counts(_user: User, db: State) -> Counts {
  statuses = db.mappings.all().keys().map(id => standing.mapping_status(db, id))
  Counts {
    awaiting: statuses.count(status => status is :awaiting),
    sent_back: statuses.count(status => status is :sent_back),
    accepted: statuses.count(status => status is :accepted),
  }
}

pub data QueuePage { mappings: List<Mapping>, number: Size, page_count: Size }

const page_size = 20

// Gives the oldest first. A page that has emptied since it was asked for becomes the last one.
export query page(_user: User, db: State, status: Status, wanted: Int) -> QueuePage {
  ids = db.mappings.all().keys().filter(id => standing.mapping_status(db, id) == status)
  page_count = max(1, ids.size.ceil_div(page_size))
  number = wanted.clamp(1, page_count)
  on_page = ids[(number - 1) * page_size..min(number * page_size, ids.size)]
  QueuePage { mappings: on_page.map(id => shown.mapping(db, id)), number, page_count }
}
