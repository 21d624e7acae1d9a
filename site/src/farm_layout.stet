// The frame around one farm's screens.
import icons { Icon }
import router
import ../../src/account
import ../../src/farms
import ./layout { Layout, NavLink, Shell }

pub view FarmLayout(farm: Text, children: view()) at "/farms/{farm}" in Layout {
  live me = await Server.account.me()
  live details = await Server.farms.details(farm)
  live section = Text(router.segments().get(2) else "")

  <Shell me={@me}>
    view links() {
      <NavLink to="/farms/{farm}" icon={icons.chart_bar} is_current={@section is "" | "pens"}>
        "Report"
      </NavLink>
      <NavLink
        to="/farms/{farm}/visits"
        icon={icons.clipboard_list}
        is_current={@section == "visits"}
      >
        "Visits"
      </NavLink>
      <NavLink to="/farms/{farm}/cows" icon={icons.tag} is_current={@section == "cows"}>
        "Cows"
      </NavLink>
      <NavLink
        to="/farms/{farm}/moves"
        icon={icons.arrow_right_left}
        is_current={@section == "moves"}
      >
        "Moves"
      </NavLink>
      <NavLink to="/farms/{farm}/setup" icon={icons.fence} is_current={@section == "setup"}>
        "Farm"
      </NavLink>
    }
    <p class="breadcrumbs">
      <a href="/">"Farms"</a>
      <Icon name={icons.chevron_right}/>
      <span class="farm-name">{@details.name}</span>
    </p>
    children()
  </Shell>
}
