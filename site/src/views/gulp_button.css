button {
  position: sticky;
  bottom: 0;
  flex: none;
  width: 100%;
  min-height: 3.25rem;
  margin-top: auto;
  font-size: 1.1rem;
  touch-action: none;
  user-select: none;
  -webkit-user-select: none;
}

@variant smallest-phone {
  button { min-height: 2.75rem }
}
