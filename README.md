# A thesaurus from translations

A full-screen terminal program for browsing a Quechua dictionary by meaning.
