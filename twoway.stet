// Text templates that both print values and read them back.

pub module

import ./src/values

pub type Values = values.Values
pub type Entry = values.Entry
pub type Value = values.Value
pub type Kind = values.Kind
pub type NoSuchValue = values.NoSuchValue
