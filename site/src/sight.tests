import test_tabs { wait }
import ./playing { main_button, open_story, save_elsewhere }
import ./pressing { fatal_dawn, seventh_dawn }
import ./stories { Story }

with test_tabs

type Obstacle = hidden_tab | small_window | leaflet | another_night | another_game

test "time counts toward a dawn's second only while its own receipts are in sight" {
  set_time_limit(120s)

  (obstacle, tab) = (each(Obstacle.all), open_story(Story(1).nights([:pip])))
  wait(each(100ms, 1500ms))
  match obstacle {
    :hidden_tab => tab.hide()
    :small_window => tab.resize(390, 600)
    :leaflet => tab.click("Ledger")
    :another_night | :another_game => {}
  }

  wait(3s)
  match obstacle {
    :hidden_tab => tab.show()
    :small_window => tab.resize(390, 900)
    :leaflet => tab.click("Close")
    :another_night => save_elsewhere(tab, Story(1).nights([:pip, :sloe]).save)
    :another_game => save_elsewhere(tab, Story(4).nights([:pip]).save)
  }

  wait(990ms)
  expect tab.is_disabled(main_button)
  wait(1200ms)
  expect tab.is_enabled(main_button)
}

test "time counts toward an ending's second only while its own standings are in sight" {
  set_time_limit(120s)

  obstacle =
    each(Obstacle.hidden_tab, Obstacle.small_window, Obstacle.leaflet, Obstacle.another_game)
  tab = open_story(seventh_dawn().rest())
  wait(each(100ms, 800ms))
  match obstacle {
    :hidden_tab => tab.hide()
    :small_window => tab.resize(390, 600)
    :leaflet => tab.click("See who lied")
    else => {}
  }

  wait(3s)
  match obstacle {
    :hidden_tab => tab.show()
    :small_window => tab.resize(390, 900)
    :leaflet => tab.click("Close")
    else => save_elsewhere(tab, fatal_dawn().rest().save)
  }

  wait(990ms)
  expect tab.is_disabled("Play again")
  wait(200ms)
  expect tab.is_enabled("Play again")
}
