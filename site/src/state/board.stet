// The chart that's being worked on, which is kept in the browser.
import storage
import ../rules/chart { Chart }
import ../seas/examples

live saved = storage.slot("chart", examples.marrow_sea())

pub live sea: Chart = @saved.value
