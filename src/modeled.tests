// Compares a forecast with the model's, whichever way it was worked out.
import ./chance { Chance }
import ./model { Answer }
import ./odds { Odds }
import ./plan { Plan }
import ./reading

// A project as the program reads it, the model's number for each of its tasks, and how the model
// says that it goes.
pub data Modeled { project: Plan, numbers: List<Int>, answer: Answer }

pub fn Modeled.new(tasks: [model.Task]) -> Modeled {
  project = reading.parse(model.plan_text(tasks) + model.done_lines(tasks).join("\n"))
  numbers = project.names.map(name => model.number_of(name))
  expect numbers.sorted() == List.filled_by(tasks.size, task => task)
  Modeled { project, numbers, answer: model.solve(tasks) }
}

pub fn Modeled.expect_forecast(self, finish: Odds<Int>, criticality: [Chance]) {
  for week in -1..=@answer.latest() {
    expect odds.chance_by(finish, week).fraction() == @answer.chance_by(week)
  }

  expect criticality.map(chance => chance.fraction())
    == @numbers.map(number => model.fraction(@answer.critical_ways(number), @answer.total()))
}
