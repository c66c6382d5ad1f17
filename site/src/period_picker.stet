// Goes around the screens of Mix, and links to each period.
import icons { Icon }
import locale
import router
import widgets/menus
import ../../src/periods
import ./layout { Shell }

pub view PeriodPicker(children: view()) in Shell {
  live closed = await Server.periods.list()
  live chosen = router.segments().get(1) else ""

  <nav class="row" aria-label="Periods">
    <a class="button small" href="/mix" aria-current={if @chosen == "" { "page" }}>
      "Open period"
    </a>
    if not @closed.is_empty() {
      <menus.Menu class="small" aria-current={if @chosen == "periods" { "true" }}>
        view label() { "Closed periods" <Icon name={icons.chevron_down}/> }
        for period in @closed {
          <menus.MenuLink href="/mix/periods/{period.number}">
            <span class="period">
              <span>{period.name}</span>
              <small class="muted">
                "{locale.moment_date(period.began_at)} to {locale.moment_date(period.closed_at)}"
              </small>
            </span>
          </menus.MenuLink>
        }
      </menus.Menu>
    }
    <a class="button small" href="/mix/all" aria-current={if @chosen == "all" { "page" }}>
      "All time"
    </a>
  </nav>
  children()
}
