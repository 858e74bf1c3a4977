// How the plant's numbers and doings are put into words.
import ./catalog { DriveId, label }
import ./plant { Plant }
import ./robot { Purpose }

const first_hour = 8

pub fn clock(now: Int) -> Text {
  "{(first_hour + now / 3600).zero_pad(2)}:{(now / 60 % 60).zero_pad(2)}"
}

pub fn clock_with_seconds(now: Int) -> Text { "{clock(now)}:{(now % 60).zero_pad(2)}" }

pub fn drive_name(id: DriveId) -> Text { "Drive {id + 1}" }

pub fn purpose(why: Purpose) -> Text {
  match why {
    :writing => "to write new data"
    :reading(_, :overdue) => "for a request that’s past the limit"
    :reading(_, :rushed) => "because you rushed it"
    :reading(requests, :high) =>
      "for {requests.with_noun("high-priority request", "high-priority requests")}"
    :reading(requests, _) => "for {requests.with_noun("request", "requests")}"
  }
}

pub fn robot_status(plant: Plant) -> Text {
  is_holding = plant.library.gripper is not none
  match plant.robot.errand {
    :resting => "Standing by"
    :loading(load) if is_holding =>
      "Taking {label(load.cartridge)} to {drive_name(load.drive)} {purpose(load.purpose)}"
    :loading(load) => "Fetching {label(load.cartridge)} {purpose(load.purpose)}"
    :shelving(cartridge) if is_holding => "Returning {label(cartridge)} to its slot"
    :shelving(cartridge) => "Collecting {label(cartridge)}"
  }
}
