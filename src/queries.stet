// What SEARCH and FIND are asked, and what they answer.
import ./paging { Match, Page, PageSize }
import ./statistics { Name }

// `tag` ties a position to an edition's statistics and a query's words. Any other ranking would put
// different matches before it.
pub data Position { after: Match, tag: Text }

pub data Query { edition: Name, size: PageSize, position: Position?, text: Text }

// `tag` is for the position that follows the page.
pub data Answer { fingerprint: Text, tag: Text, page: Page }
