// The page, put together from its panels and dialogs.
import widgets/dialog
import widgets/tabs
import widgets/toasts
import widgets/tooltips
import ./buffer_tank { BufferTank }
import ./controls { Controls }
import ./decisions { Decisions }
import ./drive_bank { DriveBank }
import ./figures { Figures }
import ./hall { Hall }
import ./help { Help }
import ./inspector { Inspector }
import ./job_list { JobList }
import ./keyboard
import ./load_order { LoadOrder }
import ./report { Report }
import ./shift { Shift }
import ./station
import ./timeline { Timeline }
import ./top_bar { TopBar }

// No control replaces a shift that's worth keeping, unless the operator agrees to it.
claim before station.start(_) {
  Shift.is_worth_keeping returned false or dialog.confirm returned true
}

claim never uses Shift.new except [station.start, station.first_shift]

table Paper  | title: Str {
  load_order | "Load order"
  jobs       | "Jobs"
  decisions  | "Decisions"
}

view Page() {
  <main class="console dark" on.keydown={keyboard.press(event)}>
    <TopBar/>
    <Figures/>
    <div class="floor">
      <Hall/>
      <DriveBank/>
      <BufferTank/>
    </div>
    <div class="desk">
      <Papers/>
      <Controls/>
    </div>
    <Timeline/>
    if station.inspected is some(cartridge) { <Inspector cartridge={cartridge}/> }
    if station.shows_report and station.outcomes.last() is some(latest) {
      <Report latest={latest}/>
    }
    <Help/>
    <dialog.ConfirmDialog/>
    <toasts.ToastList/>
    <tooltips.Tooltips/>
  </main>
}

view Papers() {
  var open = Paper.load_order

  <section class="panel papers">
    <tabs.Tabs
      id="papers"
      aria-label="The console’s plans"
      items={Paper.all}
      selected={@open}
      on.select={@open = value}
    >
      view label(paper) { {paper.title} }
    </tabs.Tabs>
    <p class="hint wide-only">
      "Click any cartridge to look inside, or to ask for a file yourself."
    </p>
    <tabs.Panel id="papers">
      match @open {
        :load_order => <LoadOrder/>
        :jobs => <JobList/>
        :decisions => <Decisions/>
      }
    </tabs.Panel>
  </section>
}
