.part { padding-left: 0.75rem }
.luck, .rest { margin-top: 0.4rem }
