// What the analyst's options allow a run to spend and to send.
import ./pacer { MaxRequests, WindowLength }
import ./queries { Micros }

pub type Tries = Int where it >= 1

pub data Limits {
  budget: Micros,
  max_requests: MaxRequests,
  window: WindowLength,
  timeout: Duration,
  tries: Tries,
}
