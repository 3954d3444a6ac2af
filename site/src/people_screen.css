.name { display: grid; padding-block: 0.25rem; overflow-wrap: anywhere }
.name small { font-weight: 400 }
