// What the tests of the two waiting buttons share.
import test_tabs { BrowserTab, css, wait }
import ./playing { main_button }
import ./stories { Story }

// The last dawns of a colony that has fallen, and of one that has lasted.
pub fn fatal_dawn() -> Story { Story(4).nights([:pip, :pip, :bramble]) }

pub fn seventh_dawn() -> Story {
  Story(1).nights([:sloe, :bramble, :pip, :nettle, :pip, :bramble, :pip])
}

pub fn is_dawn(tab: BrowserTab) -> Bool { tab.count(css(".dawn")) == 1 }

pub type Presser = mouse | finger | enter | space

pub fn push(tab: BrowserTab, presser: Presser) {
  match presser {
    :mouse => {
      tab.hover(main_button)
      tab.pointer_down()
    }
    :finger => tab.finger_down(main_button, 20.0, 20.0)
    :enter | :space => {
      tab.focus(main_button)
      tab.key_down(presser.name)
    }
  }
}

pub fn let_go(tab: BrowserTab, presser: Presser) {
  match presser {
    :mouse => tab.pointer_up()
    :finger => tab.finger_up()
    :enter | :space => {
      tab.key_repeat(presser.name)
      tab.key_up(presser.name)
    }
  }
}

pub fn press(tab: BrowserTab, presser: Presser, held_for: Duration = 0s) {
  push(tab, presser)
  wait(held_for)
  let_go(tab, presser)
}
