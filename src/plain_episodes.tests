// A slow model of episodes, from a plain reading of README.md and NOTES.md. For the long patterns
// that aren't promised, it shares the choice of each use's trigger with the code. It has to share
// nothing else, or one slip could change both.
import ./ancestry { Lineage }
import ./expressions { UseId }
import ./links { Link }
import ./search { Search }

pub data PlainEpisode { uses: List<UseId>, longest: Int, side_effects: Int = 0 }

// `back` is a chain, newest use first, and this is how much of it repeats and grows.
fn growing_length(back: [Link], period: Int) -> Int {
  var length = period
  while length < back.size {
    earlier = back[length]
    later = back[length - period]
    if earlier.rule != later.rule or earlier.head != later.head or earlier.size >= later.size {
      break
    }

    length += 1
  }

  length
}

// Growth is judged by the shortest pattern.
fn is_enough(back: [Link], period: Int, rounds: Int) -> Bool {
  kinds = back.map(link => (link.rule, link.head))
  for shorter in 1..min(period, back.size) {
    if kinds[shorter..] == kinds[..back.size - shorter] { return false }
  }

  back.size >= rounds * period
}

// The sizes of the use's other triggers, if the link's own is listed so many times.
fn other_sizes(search: Search, link: Link, listings: Size) -> List<i128>? {
  var others = search.uses[link.use].triggers.map(trigger => {
    (trigger.producer, search.terms.head(trigger.term), search.terms.size(trigger.term))
  })

  for _ in 0..listings {
    _ = others.remove(try others.find((link.producer, link.head, link.size)))
  }

  others.map(each => each.2).sorted()
}

fn others_keep_sizes(search: Search, earlier: Link, later: Link) -> Bool {
  for listings in 1..=search.uses[later.use].triggers.size {
    sizes = other_sizes(search, earlier, listings) else break
    if other_sizes(search, later, listings) == sizes { return true }
  }

  false
}

// Adds every runaway chain that ends with `back`, by trying each trigger of each use in turn. In a
// pattern of more than three uses, the other triggers have to keep their sizes.
fn add_every_chain(
  edit chains: Set<List<UseId>>,
  search: Search,
  back: [Link],
  use: UseId,
  period: Int,
  rounds: Int,
) {
  for trigger in search.uses[use].triggers {
    longer = back + [
      Link {
        use,
        rule: search.uses[use].rule,
        producer: trigger.producer,
        term: trigger.term,
        head: search.terms.head(trigger.term),
        size: search.terms.size(trigger.term),
      },
    ]
    if growing_length(longer, period) < longer.size { continue }
    if 3 < period <= back.size
        and not others_keep_sizes(search, longer[back.size], back[back.size - period]) {
      continue
    }

    if is_enough(longer, period, rounds) { chains.add(longer.map(link => link.use)) }
    if trigger.producer is some(producer) {
      add_every_chain(edit chains, search, longer, producer, period, rounds)
    }
  }
}

// The uses of each runaway chain whose pattern has this many.
pub fn every_chain(search: Search, period: Int, rounds: Int) -> List<List<UseId>> {
  var chains = Set<List<UseId>>()
  for last in 0..search.uses.size {
    add_every_chain(edit chains, search, [], last, period, rounds)
  }

  chains.keys()
}

// Tries every period at every use.
fn plain_chains(search: Search, rounds: Int) -> List<List<UseId>> {
  var chains = List<List<UseId>>(), depths = List<Int>()
  for use in search.uses {
    depths.push(1 + (use.triggers.filter_map(trigger => depths[try trigger.producer]).max() else 0))
  }

  for period in 1..=(depths.max() else 0) / rounds {
    chains.append(every_chain(search, period, rounds))
  }

  for lineage in Lineage.all {
    links = lineage.links(search)
    for last in 0..links.size {
      var back = List<Link>(), next: UseId? = last
      while next is some(use) and links[use] is some(link) {
        back.push(link)
        next = link.producer
      }

      for period in 4..=back.size / rounds {
        chain = back[..growing_length(back, period)]
        if is_enough(chain, period, rounds) { chains.push(chain.map(link => link.use)) }
      }
    }
  }

  chains
}

// Merges those that belong together, directly or through others, and sorts them by first use.
fn merged(
  parts: [PlainEpisode],
  belong: fn(PlainEpisode, PlainEpisode) -> Bool,
) -> List<PlainEpisode> {
  var groups = List<List<PlainEpisode>>()
  for part in parts {
    joined = groups.filter(group => group.any(other => belong(part, other))).flat_map(each => each)
    groups.retain(group => not group.any(other => belong(part, other)))
    groups.push(joined + [part])
  }

  groups
    .map(group => PlainEpisode {
      uses: Set.of(group.flat_map(part => part.uses)).keys().sorted(),
      longest: group.map(part => part.longest).max() else 0,
    })
    .sorted_by(episode => episode.uses[0])
}

// For each use, itself and all the uses that it descends from.
pub fn families(search: Search) -> List<Set<UseId>> {
  var found = List<Set<UseId>>()
  for id, use in search.uses {
    var family = Set<UseId>()
    family.add(id)
    for trigger in use.triggers {
      if trigger.producer is some(producer) { family.add_all(found[producer]) }
    }

    found.push(family)
  }

  found
}

pub fn plain_episodes(search: Search, rounds: Int, first: UseId = 0) -> List<PlainEpisode> {
  family = families(search)
  chains = plain_chains(search, rounds).map(uses => PlainEpisode { uses, longest: uses.size })
  crossing = merged(chains, (a, b) => a.uses.any(use => b.uses.has(use)))

  var episodes = merged(crossing, (a, b) => {
    keys = [a, b].map(
      part => (
        Set.of(part.uses.map(use => search.uses[use].rule)),
        crossing.find_where(source => source.uses.any(use => family[part.uses[0]].has(use))),
      )
    )
    keys[0] == keys[1]
  })

  for id in first..search.uses.size {
    if episodes.any(episode => episode.uses.has(id)) { continue }
    last = episodes.find_last_where(episode => episode.uses.any(use => family[id].has(use)))
    if last is some(at) { episodes[at].side_effects += 1 }
  }

  episodes
}

pub fn plain_covered_episodes(search: Search, rounds: Int, first: UseId) -> List<PlainEpisode> {
  chains = plain_chains(search, rounds).filter(chain => chain.any(use => use >= first))
  plain_episodes(search, rounds, first).filter_map(episode => {
    own = chains.filter(chain => episode.uses.has(chain[0]))
    PlainEpisode {
      ..episode,
      uses: episode.uses.filter(use => use >= first),
      longest: try own.map(chain => chain.size).max(),
    }
  })
}
