// What is written in the book.
import ./rules/sample

pub var plan = sample.awkward_load()
