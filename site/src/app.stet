// The page: it passes on input, steps the world 60 times a second, and draws it on each frame.
import browser
import gpu
import graphics
import widgets/shortcuts
import ./draw/picture
import ./kitchen/command { Command }
import ./kitchen/glue { Glue }
import ./kitchen/kitchen { Kitchen }
import ./kitchen/menu { Dish }
import ./kitchen/pile { Pile }
import ./page/controls { Controls }
import ./page/pointer { Pointer }
import ./page/sound
import ./page/status { Status, status_of }
import ./page/ticket { Hint, SaucerLabels, Ticket }
import ./rules/batch { Batch }
import ./rules/body { Body }
import ./rules/piece { Piece }
import ./rules/plane { tick_seconds }
import ./world { World }

// No handler or task can cut, cook or move food except by a tick, whose claims say how.
claim never uses Batch.chop except [Kitchen.step]
claim never uses Batch.cook except [Kitchen.step]
claim never uses Batch.move except [Kitchen.step]
claim never uses Batch.advance except [Kitchen.step]
claim never uses Batch.set_down except [Pile.settle]
claim never uses Piece.cut except [Batch.chop]
claim never uses Piece.cook except [Batch.cook]

// Nor can one put changed copies of the pieces in a new Batch.
claim never uses Batch.add except [Dish.lay_out, Kitchen.crack_egg]
claim never uses Batch.clear_food except [Kitchen.serve]

// Gravy is poured only on a command, and is moved or boiled off only by a tick.
claim never uses Batch.drip except [Kitchen.pour_gravy]
claim never uses Kitchen.pour_gravy except [World.obey]
claim never uses Batch.push_puddle except [Kitchen.step]
claim never uses Batch.soak except [Kitchen.step]
claim never uses Batch.seep except [Kitchen.step]
claim never uses Batch.boil except [Kitchen.step]

// Food is tasted only on a command.
claim never uses Batch.taste except [Kitchen.taste]
claim never uses Kitchen.taste except [World.obey]

// A stroke has to throw a piece through the glue, or it would leave the rest of a clump behind.
claim never uses Body.launch except [Glue.launch, Kitchen.crack_egg]

// Judging a dish is too slow for every frame.
const ticks_between_reports = 30

var screen: HTMLCanvasElement? = none
var has_gpu: Bool? = none
var report: Status? = none
var commands: List<Command> = []
var listener = shortcuts.Listener()
var pointer = Pointer()

// Whoever has used a control can hear the stall, however they pressed it.
tested claim sound.is_awake or (@commands.is_empty() and sound.is_on)

// A browser may take its GPU away, as after a long sleep, and then have none for a while.
task find_gpu {
  loop {
    @has_gpu = await gpu.start()
    if @has_gpu == true {
      await gpu.lost()
      @has_gpu = none
    }

    await sleep(2s)
  }
}

task play {
  run while @screen is some(canvas)

  var world = World(u64(Random.below(1_000_000)))
  var last_frame = await Window.next_frame(), unspent = tick_seconds / 4.0
  loop {
    now = await Window.next_frame()
    seconds = (now - replace(edit last_frame, now)) / 1000.0

    // The world keeps nothing on the GPU, so without one it just waits.
    if @has_gpu != true { continue }

    // Ticks are all the same length. A hidden tab gets no frames, so the gap is limited.
    unspent = min(unspent + seconds, 6.25 * tick_seconds)
    while unspent >= tick_seconds {
      tick(edit world)
      unspent -= tick_seconds
    }

    graphics.resize_to_display(canvas)
    picture.draw(canvas, world)
  }
}

fn tick(edit world: World) {
  asked = replace(edit @commands, [])
  for command in asked { world.obey(command) }
  world.step(@pointer.grip_for_tick(world.focus()))
  sound.play(world.kitchen, world.ticks)

  has_news = not asked.is_empty()
    or @report?.has_cook != (world.cook is not none)
    or @report?.finding != world.kitchen.spoon.finding
  if has_news or world.ticks % ticks_between_reports == 0 { @report = status_of(world) }
}

fn ask(command: Command) {
  sound.wake()
  @commands.push(command)
}

view Page() {
  <main
    class="dark"
    on.pointerdown={if not event.touch { sound.wake() }}
    on.pointerup={sound.wake()}
    // A menu could swallow the end of a press, and leave the scraper drumming.
    on.contextmenu={event.prevent_default()}
    on.keydown={
      command = @listener.press(event, controls.keys) else return
      if not event.repeat { ask(command) }
    }
  >
    <canvas
      role="img"
      aria-label="Two scrapers chop roti, vegetables and egg on a griddle."
      on.mount={@screen = element}
      on.pointerdown={@pointer.press(event)}
      on.pointermove={@pointer.move(event)}
      on.pointerup={@pointer.release(event)}
      on.pointercancel={@pointer.release(event)}
    ></canvas>
    <header>
      <h1>"Two Blades on a Griddle"</h1>
      if @has_gpu == false {
        <p class="hint">"This page needs WebGPU."</p>
      } else if @report is some(status) {
        <Hint status={status}/>
      }
    </header>
    if @report is some(status) {
      <Ticket status={status}/>
      if status.stage is :served(verdict) { <SaucerLabels verdict={verdict}/> }
      <footer><Controls status={status} on.command={ask(value)}/></footer>
    }
  </main>
}
