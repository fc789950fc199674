# packs

Makes exact order quantities from fixed pack sizes, and shows which quantities become impossible when a size is dropped.
