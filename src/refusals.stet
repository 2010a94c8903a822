// The reply to a writer who is refused for lack of room, or for their limit.
import error
import json { Json }
import time { Date }
import server/http { Request, Response }
import ./days { Day }
import ./intake { Refusal, Sample }
import ./state { database, State }

data RefusalView { error: Refusal, message: Text, reopens_on: Date? }
RefusalView is Json { writes_null = true }

// Adds a reopening estimate to a refusal, and passes any other failure on. The estimate is worked
// out after the change has ended, so that other writes don't wait for it.
pub fn refuse(
  request: Request,
  failure: error.Error,
  reopening: pure fn(State, Day) -> Day? fails error.Error,
) -> Response {
  refusal = Refusal.from_name(failure.client_code()) else fail failure
  today = days.containing(Clock.now())
  reopens_on = database.read(request, state => reopening(state, today)).map(day => days.date(day))
  view = RefusalView { error: refusal, message: failure.public_message(), reopens_on }
  http.json(409, json.encode(view))
}

pub fn refuse_sample(request: Request, failure: error.Error, sample: Sample) -> Response {
  refuse(request, failure, (state, today) => {
    intake.check_length(state, sample.genre, sample.pages)
    intake.sample_reopening(state, sample, today)
  })
}
