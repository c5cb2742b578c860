// The numbers that the fills and the batches go by.
import test_tabs { css, open_tab }
import ../driving { press, set_dish, set_service }
import ../reading { stored }
import ../rules/saved { SavedKitchen }

with test_tabs

type Setting = spare | hot_wait | cold_wait | minutes_to_make | largest_batch

table field(setting: Setting) -> (Str, Int, Int) {
  :spare           => ("Spare (% of a full pan)", 0, 100)
  :hot_wait        => ("Hot may wait (minutes)", 0, 1440)
  :cold_wait       => ("Cold may wait (minutes)", 0, 1440)
  :minutes_to_make => ("Minutes to make", 0, 720)
  :largest_batch   => ("Largest batch (portions)", 1, 9999)
}

fn saved_value(kitchen: SavedKitchen, setting: Setting) -> Int? {
  match setting {
    :spare => kitchen.counters[0].spare
    :hot_wait => kitchen.holding.hot_wait
    :cold_wait => kitchen.holding.cold_wait
    :minutes_to_make => kitchen.dishes[0].minutes_to_make.map(it => Int(it))
    :largest_batch => kitchen.dishes[0].largest_batch.map(it => Int(it))
  }
}

test "a fill or batch setting is saved just if it's a whole number in its range" {
  set_time_limit(2m)
  setting = Setting.all[each(0..Setting.all.size)]
  (label, least, most) = field(setting)
  tab = open_tab("/")
  for entry in ["{least - 1}", "{most + 1}", "2.5", "ten", "{least}", "{most}"] {
    if setting is :minutes_to_make | :largest_batch {
      set_dish(tab, "Mac and cheese", [(label, entry)])
    } else {
      set_service(tab, [(label, entry)])
    }

    if entry.to_int() is some(number) and least <= number <= most {
      expect saved_value(stored(tab), setting) == number
    } else {
      expect tab.stored(:local, "kitchen") is none and tab.count(css("dialog")) == 1
      press(tab, ["Cancel"])
    }
  }
}
