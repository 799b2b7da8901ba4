// These tests run the real main on a simulated machine, with drawn jobs. Its worked answers are in
// answers.tests, and its refusals are in refusals.tests.
import random
import server/scenarios { CommandResult, run_command }
import ./draws
import ./model
import ./requirements { Requirement }
import ./transcript

pub fn with_tool(scene: fn()) { scenarios.run(main, autostart: false, scene) }

test "drawn small jobs get the answer that trying every rectangle gives" with scenarios {
  rules = each(draws.Rules.all)
  with_tool(() => {
    var rng = random.new(4), solved = 0
    for _ in 0..400 {
      job = transcript.respelled(draws.small_job(rules, edit rng), edit rng)
      run = run_command(transcript.command_line(job, edit rng))
      if model.best_crop(job) is some(crop) {
        solved += 1
        expect run == CommandResult { stdout: transcript.crop_answer(job, crop) }
      } else {
        stdout = transcript.conflicts_answer(job, model.conflicts(job))
        expect run == CommandResult { exit_code: 1, stdout }
      }
    }

    expect 40 < solved < 360
  })
}

// These have too many rectangles to try, so the proved searches say what should be printed.
test "drawn photos, up to the largest size, have their answers printed exactly" with scenarios {
  rules = each(draws.Rules.all)
  with_tool(() => {
    var rng = random.new(5), solved = 0
    for _ in 0..400 {
      job = transcript.respelled(draws.photo_job(rules, edit rng), edit rng)
      run = run_command(transcript.command_line(job, edit rng))
      if solver.largest_crop(job) is some(crop) {
        solved += 1
        expect not Requirement.all.any(requirement => model.breaks(crop, job, requirement))
        expect run == CommandResult { stdout: transcript.crop_answer(job, crop) }
      } else {
        stdout = transcript.conflicts_answer(job, conflicts.find(job).map(set => set.list()))
        expect run == CommandResult { exit_code: 1, stdout }
      }
    }

    expect 40 < solved < 360
  })
}
