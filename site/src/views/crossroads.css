.cost { color: #3d6247; font-style: italic }
.cost.dear { color: #a3212f; font-style: normal; font-weight: bold }
