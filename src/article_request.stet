// A request for an article, and the steps of its life. routing.stet says where it's offered.
import error
import json { Json }
import ./citation { Citation }

pub type Words = Text
  where not it.is_blank() and it.size <= 1_000, "must be 1 to 1,000 bytes, not blank"

// What the lender needs in order to find the article within its issue.
pub data Article is Json { title: Words, author: Words? = none, pages: Words? = none }

// A request is waiting if there's nobody to offer it to.
pub type Status = waiting | offered(Turn) | claimed(Turn) | filled(Delivery) | canceled

// A status without its details, as clients name it.
pub type Stage = waiting | offered | claimed | filled | canceled
pub Stage is Json

// One library's turn with a request. It lapses, so that a closed desk can't hold a request up.
pub data Turn { lender: Text, lapses_at: Moment }

pub const time_to_claim = 96h  // enough for a long weekend
const time_to_fill = 336h

pub data Delivery { lender: Text, at: Moment, note: Words? }

// A turn that ended without the article.
pub data Pass { lender: Text, at: Moment, reason: Reason }
pub type Reason = declined | lapsed | missing(Citation)

pub data ArticleRequest {
  borrower: Text,
  issn: Text,
  cited: Citation,
  article: Article,
  made_at: Moment,
  status: Status = :waiting,
  passes: List<Pass> = [],
  cancel_requested: Bool = false,  // while it was claimed
}

pub fn ArticleRequest.stage(self) -> Stage {
  match @status {
    :waiting => :waiting
    :offered(_) => :offered
    :claimed(_) => :claimed
    :filled(_) => :filled
    :canceled => :canceled
  }
}

// Whether the service may still move it.
pub fn ArticleRequest.is_unclaimed(self) -> Bool { @status is :waiting | :offered(_) }

// The library whose turn it is, or that filled it.
pub fn ArticleRequest.lender(self) -> Text? {
  // The claims on who may see a request rest on this.
  claim every library: Text {
    (result == library)
      == ((@status is :offered(turn) | :claimed(turn) and turn.lender == library)
        or (@status is :filled(delivery) and delivery.lender == library))
  }

  match @status {
    :offered(turn) | :claimed(turn) => turn.lender
    :filled(delivery) => delivery.lender
    :waiting | :canceled => none
  }
}

pub fn ArticleRequest.is_closed(self) -> Bool { @status is :filled(_) | :canceled }

// Whether its lender has been asked to stop, and hasn't yet.
pub fn ArticleRequest.is_being_canceled(self) -> Bool {
  @status is :claimed(_) and @cancel_requested
}

pub fn ArticleRequest.accept_offer(edit self, now: Moment) {
  :offered(turn) = @status else fail @wrong_status()
  @status = :claimed(Turn { lender: turn.lender, lapses_at: now + time_to_fill })
}

pub fn ArticleRequest.fill(edit self, note: Words?, now: Moment) {
  // A claim is all that it takes, and the credit goes to the library that made it.
  claim succeeds == (old @status is :claimed(_))
  claim if succeeds { @status is :filled(_) and @lender() == (old self).lender() }

  :claimed(turn) = @status else fail @wrong_status()
  @status = :filled(Delivery { lender: turn.lender, at: now, note })
}

// Ends the lender's turn.
pub fn ArticleRequest.pass_on(edit self, reason: Reason, now: Moment) {
  :offered(turn) | :claimed(turn) = @status else fail @wrong_status()
  @passes.push(Pass { lender: turn.lender, at: now, reason })
  @status = if @is_being_canceled() { :canceled } else { :waiting }
}

// Lets those who declined it or didn't answer be asked again.
pub fn ArticleRequest.retry(edit self) {
  claim succeeds == (old @status is :waiting)
  claim if succeeds {
    every pass in old @passes { @passes.has(pass) == (pass.reason is :missing(_)) }
  }

  if @status is not :waiting { fail @wrong_status() }
  @passes.retain(pass => pass.reason is :missing(_))
}

// A lender that has claimed it may already have sent the article, so it's only asked to stop.
pub fn ArticleRequest.cancel(edit self) {
  claim fails == (old @status is :filled(_) | :canceled)
  claim if old @status is :claimed(_) {
    self == ArticleRequest { ..old self, cancel_requested: true }
  }

  claim if old @status is :waiting | :offered(_) { @status is :canceled }

  if @is_closed() { fail @wrong_status() }
  if @status is :claimed(_) { @cancel_requested = true } else { @status = :canceled }
}

fn ArticleRequest.wrong_status(self) -> error.Error {
  error.conflict("The request is {@stage()}.", code: "wrong_status")
}
