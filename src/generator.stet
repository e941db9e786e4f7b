// Writes random scenarios. They're text, so that one can be saved, edited and run again.
import cli
import random
import ./records { Renewals }
import ./times { day, format, hour }

const lifetime_days = 14
const renewals: Renewals = 3
const clock_error = hour
const animal_names: List<Text> = ["Biscuit", "Mochi", "Pepper", "Olive", "Rex", "Juniper", "Tofu"]

pub type NodeCount = Int where 2 <= it <= 1000
pub type DayCount = Int where 1 <= it <= 100_000

pub data Options {
  seed: Int = 1,                // the same seed gives the same scenario
  nodes: NodeCount = 4,         // how many nodes there are
  days: DayCount = 60,          // how long it runs, with one new listing a day
  broken_clocks: Bool = false,  // let clocks be a week off, far beyond their stated error
}

pub Options is cli.Cli

// An animal that the scenario has posted.
type Post { animal: Text, poster: Text }

type Generator { options: Options, rng: random.Rng, posts: List<Post> = [], lines: List<Text> = [] }

pub fn generate(options: Options) -> Text {
  var generator = Generator { options, rng: random.new(options.seed) }
  generator.write_setup()
  for _ in 0..options.days { generator.write_day() }
  generator.lines.join("\n")
}

fn Generator.write_setup(edit self) {
  @lines.push("lifetime {lifetime_days}d")
  @lines.push("renewals {renewals}")
  @lines.push("clock-error {format(clock_error)}")
  @lines.push("nodes {List.filled_by(@options.nodes, index => @site(index)).join(" ")}")
  for index in 1..@options.nodes { @lines.push("link {@site(index - 1)} {@site(index)}") }
}

fn Generator.write_day(edit self) {
  name = animal_names[@rng.below(animal_names.size)]
  post = Post { animal: "{name}-{@posts.size + 1}", poster: @site(@rng.below(@options.nodes)) }
  @lines.push("post {post.poster} {post.animal} {@rng.between(3, lifetime_days)}d")
  @posts.push(post)
  for _ in 0..8 {
    step = @random_step()
    @lines.push(step)
    @lines.push("wait 3h")
  }
}

fn Generator.random_step(edit self) -> Text {
  index = @rng.below(@options.nodes)
  site = @site(index)

  // Links are only between near neighbors, so that a cut often finds one.
  neighbor = @site(index + @rng.between(1, min(2, @options.nodes - 1)))
  match @rng.below(16) {
    0..=1 => {
      post = @recent_post(7)
      "renew {if @rng.chance(0.9) { post.poster } else { site }} {post.animal}"
    }
    2..=3 => "adopt {site} {@recent_post(10).animal}"
    4..=6 =>
      "replay {site} {@recent_post(30).animal}{if @rng.chance(0.7) { " listings" } else { "" }}"
    7..=8 => "clock {site} {format(@random_skew())}"
    9 => "cut {site} {neighbor}"
    10 => "link {site} {neighbor} {@rng.below(60)}m"
    11 => "link {site} {neighbor} {@rng.below(40)}d"
    12 => "crash {site}"
    else => "restart {site}"
  }
}

// Most are at a limit, where a mistake in the rules would show.
fn Generator.random_skew(edit self) -> Int {
  limit = if @options.broken_clocks { 7 * day } else { clock_error }
  match @rng.below(3) {
    0 => -limit
    1 => limit
    else => @rng.between(-limit, limit)
  }
}

fn Generator.recent_post(edit self, days: Int) -> Post {
  age = @rng.below(min(days, @posts.size))
  @posts[@posts.size - 1 - age]
}

// The sites are in a ring, so the one after the last is the first.
fn Generator.site(self, index: Int) -> Text { "site{index % @options.nodes + 1}" }
