// Gathers runaway chains into episodes. Chains that share a use are one episode, and so are
// chains of the same rules that go back to the same first one.
part episode_proofs

import graph
import ./expressions { UseId }
import ./finders { Finders, Found }
import ./findings { Feed, Run }
import ./rules { RuleId }
import ./runaway { Chain, Rounds, Runaway, is_on_runaway_chain }
import ./search { Search, Use }
import ./sets
import ./short_chains

// A report covers the uses from some first one on, which is usually the search's first.
pub data Episode {
  longest: Runaway,  // Of the chains that end with a covered use, if it has any.
  uses: List<UseId> = [],  // Those that are on its chains, in the order of the log.
  left_out: Size = 0,  // How many of those aren't covered.
  side_effects: Int = 0,  // How many covered uses descend from `uses`, and are on no runaway chain.
}

pub fn Episode.covered_uses(self) -> [UseId] { @uses[@left_out..] }

pub fn Episode.cost(self) -> Int { @covered_uses().size + @side_effects }

// The rules of its covered uses and of its longest chain, in order.
pub fn Episode.rules(self, search: Search) -> List<RuleId> {
  var rules = Set.of(@covered_uses().map(use => search.uses[use].rule))
  for link in @longest.links { rules.add(link.rule) }
  rules.keys().sorted()
}

spec fn Episode.leaves_out_earlier(self, first: UseId) -> Bool {
  @left_out <= @uses.size and every at, use in @uses { (at < @left_out) == (use < first) }
}

// The use is one of the sources, or descends from one.
spec fn stems_from(use: Int, sources: [Int], search: Search) -> Bool {
  decreases use

  sources.has(use)
    or 0 <= use < search.uses.size and any trigger in search.uses[use].triggers {
      trigger.producer is some(producer)
        and producer < use
        and stems_from(producer, sources, search)
    }
}

// The use is in no episode, and this is the last of the episodes that it descends from.
spec fn is_side_effect(use: Int, at: Int, members: [[Int]], search: Search) -> Bool {
  0 <= at < members.size
    and (every uses in members { not uses.has(use) })
    and stems_from(use, members[at], search)
    and every later in at + 1..members.size { not stems_from(use, members[later], search) }
}

// Each use is counted at most once, and the side effects are exactly those that they should be.
spec fn are_counted(episodes: [Episode], search: Search, first: UseId) -> Bool {
  members = episodes.map(episode => episode.uses)
  every at, episode in episodes {
    (every i in 1..episode.uses.size { episode.uses[i - 1] < episode.uses[i] })
      and (every other in 0..at {
        every use in episode.uses { not episodes[other].uses.has(use) }
      })
      and episode.leaves_out_earlier(first)
      and episode.side_effects == range_list(0, search.uses.size)
        .count(use => use >= first and is_side_effect(use, at, members, search))
  }
}

// Each use on a runaway chain whose pattern has up to three uses is in an episode.
spec fn count_short_chains(episodes: [Episode], search: Search, rounds: Rounds) -> Bool {
  every chain: Chain {
    if chain.is_runaway(search, rounds) and chain.is_short() {
      every link in chain.links {
        any episode in episodes { episode.uses.has(link.use) }
      }
    }
  }
}

// The episodes that aren't over before the `first` use. They're found in the whole search, since a
// chain is no less runaway for having begun earlier.
pub fn find_covered(search: Search, rounds: Rounds, first: UseId) -> List<Episode> {
  // No episode is shown for uses that are left out, and none of those is counted.
  claim every episode in result {
    episode.longest.is_in(search, rounds)
      and not episode.covered_uses().is_empty()
      and every use in episode.covered_uses() {
        use >= first and is_on_runaway_chain(use, search, rounds)
      }
  }

  // Leaving out the start of a short chain never makes the rest of it look healthy.
  claim every chain: Chain {
    if chain.is_runaway(search, rounds) and chain.is_short() {
      every link in chain.links {
        if link.use >= first {
          any episode in result { episode.covered_uses().has(link.use) }
        }
      }
    }
  }

  var episodes = find(search, rounds, first)
  episodes.retain(episode => not episode.covered_uses().is_empty())
  episodes
}

// Returns all the episodes in the order that they began, with their costs from the `first` use on.
pub fn find(search: Search, rounds: Rounds, first: UseId = 0) -> List<Episode> {
  // The chain that's shown is one that the search has, and so is a chain through each counted use.
  claim every episode in result { episode.longest.is_in(search, rounds) }
  claim every episode in result {
    every use in episode.uses { is_on_runaway_chain(use, search, rounds) }
  }

  claim count_short_chains(result, search, rounds)
  claim are_counted(result, search, first)

  searched = Finders.of(search, rounds)
  feeds = searched.feeds(rounds, proof_only(search))
  owners = owners_of(search, feeds)
  var episodes = List<Episode>()
  for found in longest_runs(searched.runs(rounds), owners, first) {
    episodes.push(Episode { longest: searched.chain(found, rounds, proof_only(search)) })
  }

  count_uses(edit episodes, search, owners, first)

  // This saves a long search.
  proof short_chains_are_owned(episodes, owners, feeds, search, rounds)
  episodes
}

// The episode of each use that's on a runaway chain. They're numbered in the order that they began.
fn owners_of(search: Search, feeds: [Feed]) -> List<Size?> {
  claim result.size == search.uses.size
  claim every use, owner in result { (owner is not none) == findings.is_listed(use, feeds) }

  var groups = graph.UnionFind.new(), is_runaway = List.filled(search.uses.size, false)
  for at, feed in feeds {
    invariant is_runaway.size == search.uses.size
      and every use, is_set in is_runaway { is_set == findings.is_listed(use, feeds[..at]) }

    _ = groups.union(feed.use, feed.producer)
    is_runaway[feed.producer] = true
    is_runaway[feed.use] = true
  }

  join_offshoots(edit groups, search, is_runaway)

  var firsts = Set<UseId>(), owners = List<Size?>()
  for id in 0..search.uses.size {
    owners.push(if is_runaway[id] { sets.intern(edit firsts, groups.find(id)) } else { none })
  }

  owners
}

// Rules that can feed each other in several orders make a tree, with a short chain in every corner.
// That's one explosion, which would otherwise be reported as thousands of episodes.
fn join_offshoots(edit groups: graph.UnionFind, search: Search, is_runaway: [Bool]) {
  var rules = Map<UseId, List<RuleId>>()  // A group is known by its first use.

  // For each use, the earliest group that it's in or descends from.
  var sources = List<UseId?>()
  for id, use in search.uses {
    var candidates = use.triggers.filter_map(trigger => sources[try trigger.producer])
    if is_runaway[id] {
      group = groups.find(id)
      rules.get_or_insert(group, []).push_unique(use.rule)
      candidates.push(group)
    }

    sources.push(candidates.min())
  }

  var first_alike = Map<(UseId?, List<RuleId>), UseId>()
  for group, used in rules {
    _ = groups.union(first_alike.get_or_insert((sources[group], used.sorted()), group), group)
  }
}

// For each episode, the first of its runs that rank highest.
fn longest_runs(runs: [Found], owners: [Size?], first: UseId) -> List<Found> {
  var longest = Map<Size, Found>()
  for found in runs {
    episode = owners[found.run.last] else panic("a run's last use is on a runaway chain")
    edit best = longest.get_or_insert(episode, found)
    if rank(found.run, first) > rank(best.run, first) { best = found }
  }

  List.filled_by(longest.size, episode => longest[episode])
}

// A run that ends with a covered use comes first, then the longer, and then the one that ends
// sooner.
fn rank(run: Run, first: UseId) -> (Bool, Int, Int) { (run.last >= first, run.length, -run.last) }

// `owners` has the episode of each use that's on a runaway chain.
fn count_uses(edit episodes: List<Episode>, search: Search, owners: [Size?], first: UseId) {
  proved require owners.size == search.uses.size
  proved require every episode in episodes { episode.is_uncounted() }
  claim are_counted(episodes, search, first)
    and are_owned(episodes.map(episode => episode.uses), owners)
  claim episodes.map(episode => episode.longest) == (old episodes).map(episode => episode.longest)

  for id, owner in owners {
    invariant are_owned(episodes.map(episode => episode.uses), owners[..id])
    invariant every episode in episodes {
      episode.side_effects == 0
        and episode.leaves_out_earlier(first)
        and every i in 1..episode.uses.size { episode.uses[i - 1] < episode.uses[i] }
    }

    if owner is some(at) {
      episodes[at].uses.push(id)
      if id < first { episodes[at].left_out += 1 }
    }
  }

  spec members = episodes.map(episode => episode.uses)
  for id, latest in latest_sources(search, owners, proof_only(members)) {
    invariant every at, episode in episodes {
      episode.side_effects
        == range_list(0, id).count(use => use >= first and is_side_effect(use, at, members, search))
    }

    if id >= first and owners[id] is none and latest is some(at) { episodes[at].side_effects += 1 }
  }
}

// For each use, the episode that began last of those that it's in or descends from.
fn latest_sources(
  search: Search,
  owners: [Size?],
  members: ProofOnly<List<List<UseId>>>,
) -> List<Size?> {
  proved require are_owned(members, owners)
  claim result.size == search.uses.size and are_latest(result, members, search)

  var latest = List<Size?>()
  for id, use in search.uses {
    invariant latest.size == id and are_latest(latest, members, search)

    var sources = use.triggers.filter_map(trigger => latest[try trigger.producer])
    if owners[id] is some(own) { sources.push(own) }
    latest.push(sources.max())
  }

  latest
}
