// Choosing a flock, or starting this one over.
import widgets/dialog
import ../game { Restart }
import ../panel/feathers { Feathers }
import ../rules/course { Course }
import ./frame { Frame }

pub view Flocks(on.close) {
  // Only plans, or a journey that's under way, are worth a question.
  fn may_abandon() -> Bool {
    if game.journey.flown.is_empty() or game.journey.is_home() {
      if not game.has_plans { return true }
      return await dialog.confirm(
        "Clear the plans?",
        detail: "The plans for {game.course.letters} will be lost.",
        accept: "Clear the plans",
      )
    }

    plans = if game.has_plans { " So will its plans." } else { "" }
    await dialog.confirm(
      "Go back to the first day?",
      detail: "The days that {game.course.letters} has flown will be lost.{plans}",
      accept: "Go back",
    )
  }

  <Frame title="Flocks" on.close={on.close()}>
    <div class="courses">
      for course in Course.all {
        <CourseCard
          course={course}
          on.choose={
            game.choose_course(course)
            on.close()
          }
        />
      }
    </div>
    <footer>
      <p>"{game.course.letters} can set out again, in the same weather or in new."</p>
      for restart in Restart.all {
        <button
          on.click={
            seen = copy game.logbook.value
            if await may_abandon() {
              game.set_out_again(restart, seen)
              await on.close()
            }
          }
        >
          if restart == :new_weather { "New weather" } else { "Start over" }
        </button>
      }
    </footer>
  </Frame>
}

view CourseCard(course: Course, on.choose) {
  live trip = game.logbook.value.trip_on(course)

  // A route takes a search, which a flock that hasn't set out can do without.
  live flown = if @trip.days.is_empty() {
    0
  } else {
    @trip.resume(course.route(@trip.seed)).flown.size
  }

  <button
    class="course plain"
    id="course-{course.name}"
    aria-current={course == game.course}
    on.click={on.choose()}
  >
    <strong>{course.letters}</strong>
    <small>"{course.level}, {course.days} days"</small>
    <span class="standing">
      if @flown == course.days {
        "Home"
      } else if @flown > 0 {
        "On day {@flown + 1}"
      } else {
        "Not started"
      }
    </span>
    <Feathers count={@trip.best}/>
  </button>
}
