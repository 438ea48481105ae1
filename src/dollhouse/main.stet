import cli
import cores
import io
import ./house
import ./picture
import ./png
import ./solver { Quality }

// Lights a doll's house, and prints a fingerprint of the lighting that's the same on any number of
// workers.
data Options {
  workers: solver.Workers?,  // how many steps can run at once (default: one for each core)
  detail: Detail = :normal,
  out: cli.File?,  // save a picture to this PNG file
}

Options is cli.Cli {
  workers as "--workers N", detail as "--detail", out as "--out FILE"
}

table Detail | quality: Quality                                      | picture_size: Int {
  draft      | Quality { tolerance: 0.1, finest: 2.0, bounces: 2 }   | 400
  normal     | Quality { tolerance: 0.01, finest: 0.75, bounces: 5 } | 900
  fine       | Quality { tolerance: 0.002, finest: 0.4, bounces: 8 } | 1400
}

fn main() -> u8 {
  options = cli.read<Options>("dollhouse") catch e { return cli.report(e) }
  workers = options.workers else cores.count()
  start = Clock.monotonic()
  lighting = solver.solve(house.blocks(), options.detail.quality, workers)
  io.print_error(
    "lit in {(Clock.monotonic() - start).ms()} ms, on {workers.with_noun("worker", "workers")}"
  )

  Console.print(
    "{lighting.task_count.with_commas()} tasks ran {lighting.step_count.with_commas()} steps"
  )
  Console.print("lighting {lighting.fingerprint()}")
  if options.out is some(file) {
    image = png.encode(picture.draw(lighting, options.detail.picture_size))
    io.save(file.path(), image) catch e { return io.report(1, "dollhouse: {e}") }
  }

  0
}
