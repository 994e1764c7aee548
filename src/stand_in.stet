// What technicians have said that a model should use when one of a room's settings is lost on it.
import json { Json }
import ./catalog { Model }
import ./names { Name }
import ./translation { Intent }

// Without `intended`, it covers any value that has no item of its own. Without `use`, it waives the
// loss.
pub data StandIn is Json { setting: Name, intended: Intent?, use: Intent? }

pub type StandIns = List<StandIn> where it.size <= 256, "must have at most 256 items"

// Returns the index of an item that covers the same as an earlier one.
pub fn find_repeat(items: [StandIn]) -> Int? {
  for at, item in items {
    if items[..at].any(it => it.setting == item.setting and it.intended == item.intended) {
      return at
    }
  }

  none
}

// Returns the index of an item whose `use` the model doesn't offer.
pub fn find_unoffered(items: [StandIn], model: Model) -> Int? {
  items.find_where(it => it.use is some(use) and not translation.is_offered(model, it.setting, use))
}
