# Land Description Editor

A full-screen terminal editor for the written boundary of a parcel.
