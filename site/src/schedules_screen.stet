// The list of schedules.
import calls
import icons { Icon }
import widgets/dialog
import ../../src/schedules { ListedSchedule }
import ./layout { Heading, Shell }
import ./schedule_stage { StageBadge }

view SchedulesScreen() at "/schedules" in Shell {
  live listed = await Server.schedules.list()

  <Heading
    title="Schedules"
    about="Plan a whole series of loads, passing as few rough levels as possible on the way."
  >
    <a class="button primary" href="/schedules/new"><Icon name={icons.plus}/>"New schedule"</a>
  </Heading>
  if @listed.is_empty() { <p class="empty">"No schedules have been added yet."</p> }
  <ul class="list schedules" tabindex="-1">
    for schedule in @listed key schedule.version.id { <ScheduleRow schedule={schedule}/> }
  </ul>
}

view ScheduleRow(schedule: ListedSchedule) {
  live id = schedule.version.id
  live decision = calls.deciding_on(schedule.version)

  <li>
    <div>
      <a href="/schedules/{@id}">{schedule.name}</a>
      <small>"{schedule.pressure} kPa · {schedule.author}"</small>
    </div>
    <span class="facts"><StageBadge stage={schedule.stage}/></span>
    if schedule.may_change {
      <a class="button ghost icon" aria-label="Edit {schedule.name}" href="/schedules/{@id}/edit">
        <Icon name={icons.pencil}/>
      </a>
      <button
        class="ghost icon"
        aria-label="Delete {schedule.name}"
        on.click={
          if await dialog.confirm(
            "Delete {schedule.name}?",
            accept: "Delete",
            is_destructive: true,
          ) {
            await Server.schedules.remove(@decision.seen)
          }
        }
      >
        <Icon name={icons.trash_2}/>
      </button>
    }
  </li>
}
