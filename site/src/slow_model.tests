// Lists every way to play a week, to check the outlook and hints against. It uses none of their
// search.
import ./fixtures { daily_village }
import ./names { Name }
import ./post
import ./village { Village }

// These villages have few enough ways to win each day to try them all. In each, some mornings take
// two or three more renames than Friday's names alone call for.
pub fn each_small_village() -> Village {
  daily_village(each("2027-08-02", "2027-09-12", "2028-01-22", "2028-05-25", "2029-07-29"))
}

// A set of names, and the fewest renames that finish the week once they've won their day.
pub data Way { signs: List<Name>, renames_left: Int }

// Returns every set of names that wins a day, each in alphabetical order.
fn winning_sets(plan: Village, day: Int) -> List<List<Name>> {
  box = village.stock(plan.days, day)
  choices = box.choices()
  var sets: List<List<Name>> = [[]]
  for _ in 0..plan.days[day].houses {
    var longer = List<List<Name>>()
    for set in sets {
      for name in choices {
        if set.last() is some(last) and last.text() >= name.text() { continue }
        signs = set + [name]
        if post.is_certain(signs, plan.days[day].appetite)
            and box.covers(signs.map(it => some(it))) {
          longer.push(signs)
        }
      }
    }

    sets = longer
  }

  sets
}

pub fn slow_fewest(morning: [Name], ways: [Way]) -> Int {
  totals = ways.map(way => morning.count(name => not way.signs.has(name)) + way.renames_left)
  totals.min() else panic("every day can be won")
}

// Returns every way to win each day, working from Friday back to Monday.
pub fn ways_to_win(plan: Village) -> List<List<Way>> {
  var week: List<List<Way>> = [winning_sets(plan, 4).map(signs => Way { signs, renames_left: 0 })]
  for day in reverse 0..4 {
    ways =
      winning_sets(plan, day).map(signs => Way { signs, renames_left: slow_fewest(signs, week[0]) })
    week.insert(0, ways)
  }

  week
}
