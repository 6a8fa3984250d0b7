// A request for an article, and the steps of its life. routing.stet says where it's offered.
import error
import json { Json }
import ./citation { Citation }

pub type Words = Text
  where not it.is_blank() and it.size <= 1_000, "must be 1 to 1,000 bytes, not blank"

// What the lender needs in order to find the article within its issue.
pub data Article is Json { title: Words, author: Words? = none, pages: Words? = none }

// A request is waiting if there's nobody to offer it to.
pub type Status = waiting | offered(Turn) | canceled

// A status without its details, as clients name it.
pub type Stage = waiting | offered | canceled
pub Stage is Json

// One library's turn with a request.
pub data Turn { lender: Text }

pub data ArticleRequest {
  borrower: Text,
  issn: Text,
  cited: Citation,
  article: Article,
  made_at: Moment,
  status: Status = :waiting,
}

pub fn ArticleRequest.stage(self) -> Stage {
  match @status {
    :waiting => :waiting
    :offered(_) => :offered
    :canceled => :canceled
  }
}

// Whether the service may still move it.
pub fn ArticleRequest.is_unclaimed(self) -> Bool { @status is :waiting | :offered(_) }

// The library whose turn it is.
pub fn ArticleRequest.lender(self) -> Text? {
  match @status {
    :offered(turn) => turn.lender
    :waiting | :canceled => none
  }
}

pub fn ArticleRequest.cancel(edit self) {
  if @status is :canceled { fail @wrong_status() }
  @status = :canceled
}

fn ArticleRequest.wrong_status(self) -> error.Error {
  error.conflict("The request is {@stage()}.", code: "wrong_status")
}
