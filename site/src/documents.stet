// The documents that are being compared.

// `id` is the number that the page shows beside the title.
pub data Document { key id: Int, title: Text, text: Text }
