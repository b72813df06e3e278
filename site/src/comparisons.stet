// The fields that one field has been compared with, and after which rains.
import locale
import ../../src/order { Comparison }
import ./status { StatusMark }

pub view Comparisons(name: Str, all: List<Comparison>) {
  <section class="comparisons">
    <h2>"How it dries"</h2>
    if all.is_empty() {
      <p class="empty">
        "Nothing is known yet. It takes a day on which {name} is fit and another field is too wet, or the reverse."
      </p>
    }
    <Group label="Dries after" name={name} group={all.filter(it => it.pace is :sooner)}/>
    <Group label="Dries before" name={name} group={all.filter(it => it.pace is :later)}/>
    <Group label="Not settled" name={name} group={all.filter(it => it.pace is :unsettled)}/>
  </section>
}

view Group(label: Str, name: Str, group: List<Comparison>) {
  if not group.is_empty() {
    <h3>{label}</h3>
    <ul class="list" aria-label={label}>
      for other in group {
        <li>
          <div>
            <a href="/fields/{other.id}">{other.name}</a>
            if not other.later_after.is_empty() {
              <small>{evidence(name, other.later_after)}</small>
            }
            if not other.sooner_after.is_empty() {
              <small>{evidence(other.name, other.sooner_after)}</small>
            }
          </div>
          <StatusMark status={other.status}/>
        </li>
      }
    </ul>
  }
}

fn evidence(first: Str, dates: [Text]) -> Text {
  match dates.size {
    1 => "{first} dried first after the rain of {dates[0]}"
    2 | 3 => "{first} dried first after the rains of {locale.list(dates)}"
    else => "{first} dried first after {dates.size} rains, most lately {dates.last() else ""}"
  }
}
