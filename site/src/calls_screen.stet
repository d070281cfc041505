// The customers to warn and to chase.
import widgets/tabs
import ../../src/account
import ../../src/follow_ups
import ../../src/office
import ./call_cards { ChaseCard, WarningCard }
import ./call_dialog { CallDialog, CallMade }
import ./layout { Shell }

table Whose | label: Str {
  mine      | "Mine"
  everyone  | "Everyone's"
}

view CallsScreen(edit whose: Whose? = none) at "/calls" in Shell {
  live me = await Server.account.me()
  live current = await Server.office.current()
  live found = await Server.follow_ups.list()
  live chosen: Whose = @whose else if @me.is_owner { :everyone } else { :mine }
  live to_warn = @found.to_warn.filter(call => @chosen is :everyone or call.quote.is_mine)
  live to_chase = @found.to_chase.filter(call => @chosen is :everyone or call.quote.is_mine)
  var logging: CallMade? = none

  <title>"Calls"</title>
  <h1>"Calls"</h1>
  <tabs.Tabs
    id="whose"
    aria-label="Whose calls"
    items={Whose.all}
    selected={@chosen}
    on.select={@whose = value}
  >
    view label(tab) { {tab.label} }
  </tabs.Tabs>
  <tabs.Panel id="whose" class="columns">
    <div class="stack to-warn">
      <hgroup><h2>"Warn"</h2><p>"Their job no longer fits a week that they want."</p></hgroup>
      for call in @to_warn key call.quote.id {
        <WarningCard
          call={call}
          current={@current}
          on.log={@logging = CallMade { quote: call.quote, purpose: :warn }}
        />
      }
      if @to_warn.is_empty() { <p class="card empty">"There's nobody to warn."</p> }
    </div>
    <div class="stack to-chase">
      <hgroup>
        <h2>"Chase"</h2><p>"One of their weeks is thin, and their whole job fits."</p>
      </hgroup>
      for call in @to_chase key call.quote.id {
        <ChaseCard
          call={call}
          current={@current}
          on.log={@logging = CallMade { quote: call.quote, purpose: :chase }}
        />
      }
      if @to_chase.is_empty() { <p class="card empty">"There's nobody to chase."</p> }
    </div>
  </tabs.Panel>
  if @logging is some(call) { <CallDialog call={call} on.close={@logging = none}/> }
}
