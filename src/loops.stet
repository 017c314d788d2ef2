// Gathers episodes into loops, which are what `report` shows and `compare` lines up.
import ./episodes { Episode }
import ./rules { RuleId }
import ./search { Search }

// The episodes that involve the same rules. A prover often rediscovers a loop after each retreat.
pub data Loop { rules: List<RuleId>, episodes: List<Episode> }

pub fn Loop.cost(self) -> Int { @episodes.sum(episode => episode.cost()) }

// The costliest loops come first, and so do the costliest episodes of each.
pub fn gather(search: Search, found: [Episode]) -> List<Loop> {
  var by_rules = Map<List<RuleId>, List<Episode>>()
  for episode in found.sorted_by(episode => -episode.cost()) {
    by_rules.get_or_insert(episode.rules(search), []).push(episode)
  }

  by_rules
    .map((rules, members) => Loop { rules, episodes: members })
    .sorted_by(each => -each.cost())
}
