.shut-out > div { flex: 1; min-width: 0 }
.shut-out ul { display: flex; flex-wrap: wrap; column-gap: 2rem; overflow-wrap: anywhere }
