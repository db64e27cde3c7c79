.stamps { position: absolute; top: 0.65em; right: 0.6em; display: grid; gap: 0.6em; justify-items: end; font-size: var(--stamp-size, 0.7rem) }

.stamp {
  padding: 0.05rem 0.4rem;
  border: 1.5px solid;
  border-radius: 4px;
  background: var(--enamel);
  color: #b23c1c;
  font-weight: 700;
  rotate: 5deg;
}
.stamp + .stamp { color: #1f4f7a; rotate: -4deg }
