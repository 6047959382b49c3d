// A topic, with how it stands now and how it would stand after a change.
pub data Row { topic: Text, before: Text, after: Text }
