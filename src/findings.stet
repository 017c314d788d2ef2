// What each of the searches for runaway chains gives, whichever way it works.
import ./expressions { UseId }
import ./runaway { Rounds, is_on_runaway_chain }
import ./search { Search }

// The producer feeds the use, on a runaway chain.
pub data Feed { producer: UseId, use: UseId }

// A runaway chain of `length` uses that ends with `last`, and whose pattern has `period` uses. The
// search that found it can give its links.
pub data Run { last: UseId, period: Size, length: Size }

pub spec fn are_on_chains(feeds: [Feed], search: Search, rounds: Rounds) -> Bool {
  every feed in feeds {
    is_on_runaway_chain(feed.producer, search, rounds)
      and is_on_runaway_chain(feed.use, search, rounds)
  }
}

pub spec fn is_listed(use: UseId, feeds: [Feed]) -> Bool {
  any feed in feeds { feed.producer == use or feed.use == use }
}
