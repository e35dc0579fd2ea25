.listing > .chain { gap: 1.5rem }
.chain li { position: relative }
.chain li + li::before {
  content: "↓";
  position: absolute;
  bottom: 100%;
  width: 2.75rem;
  color: var(--destructive);
  font-weight: 700;
  line-height: 1.5rem;
  text-align: center;
}
