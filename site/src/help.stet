// The dialog that explains the console.
import widgets/dialog
import widgets/shortcuts
import ./catalog { tape_length }
import ./drive { threading_seconds, winding_speed }
import ./keyboard

var is_open = false

pub fn open() { @is_open = true }

pub view Help() {
  if @is_open {
    <dialog.Dialog class="help" aria-label="How it works" on.close={@is_open = false}>
      <div class="stack">
        <header class="row">
          <h2>"How it works"</h2>
          <button class="small end" on.click={@is_open = false}>"Close"</button>
        </header>
        <Explanation/>
        <h3>"Keys"</h3>
        <shortcuts.Sheet commands={keyboard.commands}/>
      </div>
    </dialog.Dialog>
  }
}

view Explanation() {
  <p>
    "Reading a file takes a minute at most. Getting to it takes longer: the robot fetches the cartridge, the drive threads it for {threading_seconds} seconds and winds for up to {tape_length / winding_speed}, and afterward it all has to be undone. "
    "So the console groups requests by cartridge, and reads each group in order along the tape."
  </p>
  <p>
    "The badge on a cartridge counts the requests for it, and turns red when one is past the waiting limit. Click a cartridge to ask for a file yourself. "
    "“Time moving data” is a share of the time that the drives were busy. "
    "The figures marked “First come” are from a second library, which gets the same work and reads it strictly in turn."
  </p>
  <h3>"Jobs"</h3>
  <p>
    "A job is the requests of one visit, or one request of yours. The Jobs tab lists those that are open, and “Show done jobs” adds the rest. "
    "“Job wait” runs from a job’s first request until all are answered, and its average includes open jobs. "
    "Beside each priority is the average wait for that experiment’s files."
  </p>
  <p>
    "“Expected” is when a job would be done if nobody asked for anything more, no order changed and the beam ran as scheduled. "
    "It reads “Still asking” until the job’s last request is made, and “After 11:00” if the shift would end first."
  </p>
  <p>
    "Rush a job, and each cartridge that it’s waiting for counts as rushed, until it’s done or you press Rush again. "
    "Of the readers with nothing past the limit, those give way to writing last. A cartridge’s own Rush is separate, and First come ignores both."
  </p>
  <p>
    "Hold a job while its physicist is away. A cartridge that only held jobs are waiting for reads “On hold”, goes last, and stays in the rack even if a drive is empty. "
    "It’s still fetched if anyone else wants it, if you press its own Rush, or once a request for it is past the waiting limit. "
    "One that’s on its way or in a drive is read as usual, so a held job can get done."
  </p>
  <p>
    "A hold lasts until the job is done or you press Hold again, and the job’s waits go on counting. "
    "A job’s Hold and its Rush release each other, and First come ignores holds."
  </p>
  <p>
    "“By job” is like “By cartridge”, but of cartridges with the same status it first loads the one that would finish the most jobs, and then the one that the most are waiting for. "
    "Those that are rushed, past the limit or on hold still go oldest first."
  </p>
  <h3>"Whatever you do"</h3>
  <ul>
    <li>"A cartridge is in exactly one slot, drive or gripper."</li>
    <li>"New data leaves the buffer only after it’s fully on tape."</li>
    <li>"Once a request is past the limit, no newer one gets a cartridge loaded ahead of it."</li>
  </ul>
  <h3>"Things to try"</h3>
  <ul>
    <li>
      "Raise the smallest batch, skip to the end, and see what the saved loads cost the readers."
    </li>
    <li>
      "Disable a drive while it’s writing. The run stays in the buffer, and is written again."
    </li>
    <li>"Read “By job”, and compare the job wait with the average wait."</li>
    <li>"Choose “Record beam”, and find how late you dare to start writing."</li>
  </ul>
}
