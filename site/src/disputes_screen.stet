// The rough reports that stand against smooth ones. A leader can dismiss them from here.
import ../../src/disputes { Dispute }
import ./layout { Heading, Shell }
import ./level_links { level_address }
import ./run_list { RunItem }

view DisputesScreen() at "/disputes" in Shell {
  live listed = await Server.disputes.list()

  <Heading
    title="Disputes"
    about="A rough report stands against any number of smooth ones, until a leader dismisses it."
  />
  if @listed.is_empty() {
    <p class="empty">"No level has both rough and smooth runs standing."</p>
  }
  <div class="stack" tabindex="-1">
    for dispute in @listed key (dispute.pressure, dispute.level.turbine_id, dispute.level.power) {
      <DisputeCard dispute={dispute}/>
    }
  </div>
}

view DisputeCard(dispute: Dispute) {
  live level = dispute.level

  <article class="card dispute">
    <hgroup>
      <h2>
        <a href={level_address(dispute.pressure, @level.turbine_id, @level.power)}>
          "{dispute.turbine} at {@level.power} kW"
        </a>
      </h2>
      <p>
        "{dispute.pressure} kPa · {@level.rough_count} rough against {@level.smooth_count} smooth"
      </p>
    </hgroup>
    <ul class="list">
      for run in dispute.reports { <RunItem run={run}/> }
    </ul>
  </article>
}
