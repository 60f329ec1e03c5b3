// Why a request wasn't carried out. The reply is `ERR` and the case's name.

// The connection is closed if what follows on it might not be requests, or might depend on a write
// that wasn't saved.
pub table Refusal | closes_connection: Bool {
  sign_in         | true  // The first line wasn't AUTH with a role and one of its tokens.
  forbidden       | true  // The caller's role can't make this request.
  syntax          | true  // The line isn't a request.
  bad_summary     | true  // A summary's words or counts are malformed, or impossible.
  too_long        | true  // A line or a summary is over its size limit.
  stale           | false  // The shard has a newer summary than that.
  conflict        | false  // That number or name already stands for something else.
  not_received    | false  // A summary that the edition needs hasn't arrived yet.
  own_shard       | false  // An edition has to include this shard, and it can't forget itself.
  in_use          | false  // An edition has a summary from that shard.
  too_many        | false  // An edition has to be dropped first.
  no_edition      | false  // It was never made, or it has been dropped.
  bad_query       | false  // An expression is malformed, too large, or in another database's syntax.
  wrong_position  | false  // The position came from other statistics, or another query.
  full            | true  // There's no room, and nothing was changed.
  down            | true  // The request couldn't be finished. A write may or may not have been saved.
}
