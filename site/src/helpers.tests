import ./catalog { Cartridge, files_on }
import ./job { Visit }
import ./queue { Queue, Request }

// A request for the file with this number, counting from 1 as the page does.
pub fn request(cartridge: Cartridge, number: Int, at: Int = 0) -> Request {
  Request { file: files_on(cartridge)[number - 1], physicist: "Meitner", asked_at: at }
}

pub fn request_in(visit: Visit, cartridge: Cartridge, number: Int, at: Int = 0) -> Request {
  Request { ..request(cartridge, number, at: at), visit }
}

pub fn queue_of(requests: [Request]) -> Queue {
  var waiting = Queue()
  for each_request in requests { waiting.add(each_request) }
  waiting
}
