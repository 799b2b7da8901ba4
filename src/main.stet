must only panic explicitly

import cli
import io
import ./conflicts
import ./fractions { Range, Ratio }
import ./geometry { Dimensions, Point, Rect }
import ./report
import ./requirements { Job }
import ./solver

// Finds the largest whole-pixel crop of a portrait that meets a print's requirements, or says which
// of them make it impossible. Positions are pixels from the image's top left corner. A number can
// have up to 18 digits. Exits with 0 for a crop, 1 if there's none, 2 for a mistake in the options,
// and 3 if the answer can't be written.
data Options {
  image: Dimensions,   // the image's size, such as 3000x4000
  head: Rect,          // the box around the head, crown to chin, such as 1000x1400+1000+900
  eyes: Point,         // the point midway between the eyes, such as 1500,1550
  ratio: Ratio,        // the print's width to its height, such as 35:45
  head_height: Range,  // crown to chin, over the crop's height, such as 70%-80% or 32/45-36/45
  eye_line: Range,     // bottom edge to eyes, over the crop's height, such as 0.5-0.7
} where head.has(eyes), "--eyes must be inside the --head box"

Options is cli.Cli {
  image as "--image WxH",
  head as "--head WxH+LEFT+TOP",
  eyes as "--eyes X,Y",
  ratio as "--ratio W:H",
  head_height as "--head-height LOW-HIGH",
  eye_line as "--eye-line LOW-HIGH"
}

fn main() -> u8 {
  options = cli.read<Options>("portrait-crop", reject_repeats: true) catch e {
    return cli.report(e)
  }

  Options { image, head, eyes, ratio, head_height, eye_line } = options
  job = Job { image, head, eyes, ratio, head_height, eye_line }

  if solver.largest_crop(job) is some(crop) {
    finish(0, report.crop_text(job, crop))
  } else {
    finish(1, report.conflicts_text(job, conflicts.find(job)))
  }
}

// Prints the answer, and returns its exit code unless it was lost.
fn finish(exit_code: u8, answer: Str) -> u8 {
  io.write_stdout(answer) catch e {
    return io.report(3, "portrait-crop: the output was lost: {e}")
  }

  exit_code
}
