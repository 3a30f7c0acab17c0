// Tells a member whether a break's ratings are open to them.
import icons { Icon }
import locale
import time { Date }
import ../../src/sharing { Standing }

const days_of_warning = 30

pub view StandingBadge(standing: Standing, today: Date) {
  match standing {
    :open(through) => {
      days_left = time.days_between(today, through) + 1
      if days_left == 1 {
        <span class="badge warning"><Icon name={icons.hourglass}/>"Locks tonight"</span>
      } else if days_left <= days_of_warning {
        <span class="badge warning">
          <Icon name={icons.hourglass}/>"Locks in {days_left} days"
        </span>
      } else {
        <span class="badge success">
          <Icon name={icons.lock_open}/>"Open through {locale.date(through)}"
        </span>
      }
    }
    :lapsed(last_surfed) => {
      <span class="badge warning">
        <Icon name={icons.lock}/>"Lapsed, last surfed {locale.date(last_surfed)}"
      </span>
    }
    :locked => <span class="badge"><Icon name={icons.lock}/>"Locked"</span>
  }
}
