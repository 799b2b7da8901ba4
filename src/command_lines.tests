// The command lines that the worked answers and the refusals start from.
import ./samples

// Photos.
pub const photo = "--image {samples.passport.image} --head {samples.passport.head} "
  + "--eyes {samples.passport.eyes}"

pub const small_photo = "--image 1200x1600 --head 500x700+350+300 --eyes 600,630"
pub const short_photo = "--image 3000x2000 --head 1000x1400+1000+300 --eyes 1500,950"
pub const high_head_photo = "--image 3000x4000 --head 1000x1400+1000+10 --eyes 1500,660"

// Sets of rules.
pub const metric_rules = "--print 35x45mm --head-height 32mm-36mm"
pub const high_eye_line_rules = "{metric_rules} --eye-line 60%-75%"

// Whole jobs.
pub const passport = "{photo} --ratio 35:45 --head-height 70%-80% --eye-line 50%-70%"
pub const printed_passport = passport.replace("--ratio 35:45", "--print 35x45mm")
pub const office_passport = "{photo} {metric_rules} --headroom 3mm-5mm"
pub const square_passport = "{photo} --print 2x2in --head-height 1in-1.375in"
