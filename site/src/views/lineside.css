.lineside {
  display: block;
  width: 100%;
  height: var(--strip-height);
  border-top: 1px solid var(--ink);
  background: linear-gradient(#7db4e0, #d8e9f0 60%);
}

.far { fill: #a3adca }
.snow { fill: #f8fbff }
.near { fill: #c3bdc4 }
.puff { fill: white }
