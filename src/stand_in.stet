// What technicians have said that a model should use when one of a room's settings is lost on it.
import json { Json }
import ./catalog { Model }
import ./names { Name }
import ./translation { Intent }

// Without `intended`, it covers any value that has no item of its own. Without `use`, it waives the
// loss.
pub data StandIn is Json { setting: Name, intended: Intent?, use: Intent? }

pub type StandIns = List<StandIn> where it.size <= 256, "must have at most 256 items"

// Returns the item that covers this value of the setting.
pub fn covering(items: [StandIn], setting: Name, intended: Intent) -> StandIn? {
  claim (result is not none) == is_covered(items, setting, intended)

  // An item for any value only counts if this value has none of its own.
  claim if result is some(found) {
    has_its_own = any it in items { it.setting == setting and it.intended == intended }
    items.has(found)
      and found.setting == setting
      and if has_its_own { found.intended == intended } else { found.intended is none }
  }

  items.first_where(it => it.setting == setting and it.intended == intended)
    else items.first_where(it => it.setting == setting and it.intended is none)
}

pub spec fn is_covered(items: [StandIn], setting: Name, intended: Intent) -> Bool {
  any it in items {
    it.setting == setting and (it.intended is none or it.intended == intended)
  }
}

// Returns the index of an item that covers the same as an earlier one.
pub fn find_repeat(items: [StandIn]) -> Int? {
  for at, item in items {
    if items[..at].any(it => it.setting == item.setting and it.intended == item.intended) {
      return at
    }
  }

  none
}

// Returns the index of an item whose `use` the model doesn't offer.
pub fn find_unoffered(items: [StandIn], model: Model) -> Int? {
  claim (result is none) == every it in items {
    if it.use is some(used) { translation.is_offered(model, it.setting, used) }
  }

  items.find_where(it => it.use is some(use) and not translation.is_offered(model, it.setting, use))
}
