// Puts notices into messages, one for each recipient.

import ./alert { Notice }

// One message for the caller to deliver.
pub data Notification<R: Owned> { recipient: R, rule: Text, notices: List<Notice> }
