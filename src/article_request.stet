// A request for an article, and the steps of its life. routing.stet says where it's offered.
import json { Json }
import ./citation { Citation }

pub type Words = Text
  where not it.is_blank() and it.size <= 1_000, "must be 1 to 1,000 bytes, not blank"

// What the lender needs in order to find the article within its issue.
pub data Article is Json { title: Words, author: Words? = none, pages: Words? = none }

// A request is waiting if there's nobody to offer it to.
pub type Status = waiting | offered(Turn) | canceled

// One library's turn with a request.
pub data Turn { lender: Text }

pub data ArticleRequest {
  borrower: Text,
  issn: Text,
  cited: Citation,
  article: Article,
  made_at: Moment,
  status: Status = :waiting,
}

// Whether the service may still move it.
pub fn ArticleRequest.is_unclaimed(self) -> Bool { @status is :waiting | :offered(_) }

// The library whose turn it is.
pub fn ArticleRequest.lender(self) -> Text? {
  match @status {
    :offered(turn) => turn.lender
    :waiting | :canceled => none
  }
}
